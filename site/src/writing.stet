// All that a member has written is drawn by these, which keep it apart from whatever is around it.
import ../../share/direction { isolate_end, isolate_start }

// A name, or anything else that shares its line.
pub view Phrase(text: Str) { <bdi class="phrase">{text}</bdi> }

// A topic in a sentence. Its quotation marks are the page's, and so run from left to right.
pub view Quoted(text: Str) { <span class="phrase">"“" <bdi>{text}</bdi> "”"</span> }

// A post, a topic or an introduction.
pub view Passage(text: Str) { <span class="passage">{text}</span> }

// The page's own words, with a `phrase` from share/direction.stet wherever they have a member's.
pub view Sentence(text: Str) {
  for i, piece in text.split_text(isolate_start).list() key i {
    (first, rest) = piece.cut_text(isolate_end)
    if rest is some(words) { <Phrase text={first}/> {words} } else { {first} }
  }
}
