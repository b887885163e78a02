9500000 counted, 47577 tags, Fit { rounds: 27, has_settled: true, explained: 0.1890231907173801 }
themes: 783200d19658efe8, 0 refused
describe: 67851be7adaab478, 6769 refused
browse: 6a1cc810d0bb3b73, 185 refused
nearest: 4f8328896a19f2a0, 0 refused
suggest: fee8e6162f6daa65, 185 refused
