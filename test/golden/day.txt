9500000 counted, 47577 tags, Fit { rounds: 27, has_settled: true, explained: 0.1890231907173801 }
themes: 783200d19658efe8, 0 refused
describe: c89b425a7494f429, 997 refused
browse: 603ea528a71651a5, 35 refused
nearest: b5057256cfdf4bb3, 0 refused
suggest: ac2202fccb3e891f, 35 refused
