// The names that callers choose for districts, plans and languages.

// Each has one spelling, and needs no escaping in a path or in JSON.
pub type Slug = Text where is_slug(it), "must be 1 to 40 lower-case letters, digits or hyphens"

pub type District = Slug
pub type PlanName = Slug
pub type Language = Slug

fn is_slug(text: Str) -> Bool {
  1 <= text.size <= 40 and text.bytes.all(byte => byte is 'a'..='z' | '0'..='9' | '-')
}

expect is_slug("sitapur-2") and is_slug("a".repeat(40))
expect not is_slug(each("", "Sitapur", "a b", "a/b", "सीतापुर", "a".repeat(41)))
