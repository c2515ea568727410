// For tests: gathers the text that several cores write.
pub data Page { text: Text = "" }

pub fn Page.add(edit self, more: Str) { @text.add(more) }

pub fn Page.contents(self) -> Text { @text }

pub locked port Output = Page { add, contents }
