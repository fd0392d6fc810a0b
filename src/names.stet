// What a plan or an instrument is called. It needn't be unique.
pub type Name = Text where 1 <= it.char_count() <= 200, "must have 1 to 200 characters"
