9500000 counted, 47577 tags, Fit { rounds: 61, has_settled: true, explained: 0.1747878067146452 }
themes: c0ecd1ab731ecbb1, 0 refused
describe: a29129973efb9845, 965 refused
browse: b9893a75d6dcd605, 35 refused
nearest: 01135a170f6b4bef, 0 refused
suggest: 68036b9084fdb811, 35 refused
