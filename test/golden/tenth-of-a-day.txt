950000 counted, 4950 tags, Fit { rounds: 87, has_settled: true, explained: 0.2309607927886515 }
themes: 53ce8f11012706da, 0 refused
describe: 815e3ac077aac4d5, 35 refused
browse: 57035d9c4b16e516, 0 refused
nearest: 5f6488797095fcd8, 0 refused
suggest: 47b2fc4ca62c13d9, 0 refused
