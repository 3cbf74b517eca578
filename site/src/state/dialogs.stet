// Which dialogs are open.

pub var shows_help = false
pub var shows_scorecard = false

pub fn show_help(is_shown: Bool) { @shows_help = is_shown }
pub fn show_scorecard(is_shown: Bool) { @shows_scorecard = is_shown }
