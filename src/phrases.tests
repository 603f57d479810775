import ./apprentice { read_aloud }
import ./helpers { marks }

fn said(text: Str) -> Text { speech(read_aloud([], marks(text))) }

expect said("ox") == `"alu!" (ox)`
expect said("fish=ka star=ni") == `"ka-ni... Kani!"`
expect said("fish=ka jar=hint") == `"ka!" (debt)`
expect said("fish=ka") == `"Is it fish or debt? I can't tell."`
expect said("fish=ka star") == `"ka... a picture of the star... That's no word that I know."`
