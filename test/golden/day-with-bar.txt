9500000 counted, 47577 tags, Fit { rounds: 61, has_settled: true, explained: 0.1747878067146452 }
themes: c0ecd1ab731ecbb1, 0 refused
describe: 01cfa9cdde694a70, 8142 refused
browse: b70008dc6eb13156, 208 refused
nearest: 40363139387bd70e, 0 refused
suggest: f29d98bb9ac1b6d5, 208 refused
