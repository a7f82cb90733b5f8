// Why no key sequence is cheaper than the one that the search finds.
part of search

pub spec fn effort_of(strokes: [Stroke]) -> Int { strokes.sum(stroke => stroke.effort()) }

// In these three, none stands for an endless effort.
spec fn plus(a: Int?, b: Int?) -> Int? { (try a) + (try b) }

spec fn lesser(a: Int?, b: Int?) -> Int? {
  if a is some(x) and b is some(y) { min(x, y) } else { a else b }
}

spec fn at_most(effort: Int?, limit: Int?) -> Bool { lesser(effort, limit) == effort }

// The least effort that leaves the keyboard in this language, with a last switch if that helps.
pub spec fn least_ready(repertoire: Repertoire, efforts: Efforts, language: Language) -> Int? {
  switch = repertoire.switch_from(language.other())
  lesser(efforts[Int(language)], plus(efforts[Int(language.other())], switch?.effort()))
}
