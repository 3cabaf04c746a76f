// Lets a test write a short program on one line. Each ";" stands for a line break.
import ./assembler { Program }

pub fn expand(text: Str) -> Text { text.replace(";", "\n") }

pub fn assemble(text: Str) -> Program { assembler.assemble(expand(text)) }
