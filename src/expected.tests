// Whole lines that several tests expect. They're written out apart from the program's own, so that
// a slip there can't change them too.

pub const heading = "The First Scribe shelf\n"

pub const warning = "Your shelf isn't saved. Type save and a name, or quit again to leave.\n"

pub const plain_goodbye = "You put down the reed.\n"

pub const unsaved_goodbye = "Your shelf wasn't saved.\nYou put down the reed.\n"

pub fn goodbye(file: Str) -> Text { "Your shelf is kept in {file}.\nYou put down the reed.\n" }
