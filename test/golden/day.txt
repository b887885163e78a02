9500000 counted, 47577 tags, Fit { rounds: 61, has_settled: true, explained: 0.17478780642621147 }
themes: e880fc1a7836f961, 0 refused
describe: 518422033e534537, 965 refused
browse: b9893a75d6dcd605, 35 refused
nearest: 01135a170f6b4bef, 0 refused
suggest: b9e513f2369972e4, 35 refused
