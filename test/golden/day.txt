9500000 counted, 47577 tags, Fit { rounds: 94, has_settled: true, explained: 0.18932153358876141 }
themes: b7619a04fb57e8a3, 0 refused
describe: a2baa7f3845b8f99, 1003 refused
browse: c57265ea2007cd90, 35 refused
nearest: 5b8705f0ed41dc19, 0 refused
suggest: fbcf8a683718c41a, 35 refused
