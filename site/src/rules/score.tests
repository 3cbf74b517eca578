expect Score { brass: 0, bumps: 0, is_photo_finish: false }.points() == 100
expect Score { brass: 2, bumps: 1, is_photo_finish: true }.points() == 320
expect Score { brass: 0, bumps: 7, is_photo_finish: false }.points() == 10
expect Score { brass: 2, bumps: 1, is_photo_finish: true, was_foretold: true }.points() == 160
