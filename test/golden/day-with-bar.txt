9500000 counted, 47577 tags, Fit { rounds: 61, has_settled: true, explained: 0.17478780642621147 }
themes: e880fc1a7836f961, 0 refused
describe: 4a4b4bd3f137ebb3, 8142 refused
browse: b70008dc6eb13156, 208 refused
nearest: 40363139387bd70e, 0 refused
suggest: ff415ed5567510b9, 208 refused
