950000 counted, 4950 tags, Fit { rounds: 84, has_settled: true, explained: 0.21559212594511593 }
themes: 5f3fbc59880d8f3b, 0 refused
describe: d4be3d5a81c7042b, 35 refused
browse: 22b22ab4b7e85e04, 0 refused
nearest: 4359981b0c41092b, 0 refused
suggest: 040bbfe3991b3022, 0 refused
