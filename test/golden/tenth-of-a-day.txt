950000 counted, 4950 tags, Fit { rounds: 106, has_settled: true, explained: 0.23105796092929118 }
themes: d2876e01a9a33643, 0 refused
describe: b5f74bb88351fa0c, 35 refused
browse: 18ffe97ee0a580c6, 0 refused
nearest: bf311c975ea6babf, 0 refused
suggest: 3657eefb631cf2a6, 0 refused
