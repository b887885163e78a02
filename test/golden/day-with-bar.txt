9500000 counted, 47577 tags, Fit { rounds: 94, has_settled: true, explained: 0.18932153358876141 }
themes: b7619a04fb57e8a3, 0 refused
describe: 874d96a3b66a4df6, 7869 refused
browse: 72bb09a0d2ac29fb, 212 refused
nearest: df5c84df45ada4c1, 0 refused
suggest: ef3f54f39ca4ca69, 212 refused
