// Why a find or a question about its result can fail.

pub type Problem =
  | too_few_tags
  | no_profile(Text)
  | unknown_tag(Text)
  | empty_blend
  | wrong_share_count(shares: Size, themes: Size)

pub Problem is Shown {
  fn text(self) -> Text {
    match self {
      :too_few_tags =>
        "apart from spoilers and ignored tags, no tag is on as many books as min_books asks"
      :no_profile(book) =>
        "the themes account for too little of the book \"{book}\" to give it a profile"
      :unknown_tag(tag) => "no theme has the tag \"{tag}\""
      :empty_blend => "a blend needs at least one part of some tag"
      :wrong_share_count(shares, themes) => {
        counts = "{shares.with_noun("share")} and {themes.with_noun("theme")}"
        "there are {counts}, but a mixture needs a share for each theme"
      }
    }
  }
}
