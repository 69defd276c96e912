// Helpers that make a book without running the command, and read it as it's seen on paper.
import html
import ./book
import ./community { Community }
import ./dictionary
import ./drafts { Draft }
import ./headwords
import ./lift { Lift }
import ./marks { Marks }
import ./report
import ./restriction { Screened }

pub data Printed { page: Text, broken: Text, headings: Text }

fn screen_file(xml: Str, community: Community) -> Screened {
  entries = headwords.as_ids(Lift.parse(xml))
  restriction.screen(entries, Marks.usual_and([]), community.ordinary_words, community.alphabet)
}

pub fn articles_of(all: [Draft]) -> List<dictionary.Article> {
  community = Community.parse(drafts.settings)
  dictionary.compile(screen_file(drafts.lift_file(all), community), community.alphabet).articles
}

pub fn print(xml: Str, settings: Str = drafts.settings) -> Printed {
  community = Community.parse(settings)
  screened = screen_file(xml, community)
  compiled = dictionary.compile(screened, community.alphabet)
  finders = community.finders(compiled)
  Printed {
    page: book.render(community, compiled, finders).into_text(),
    broken: report.broken_references(compiled, screened),
    headings: finders.map(list => report.headings(compiled, list)).join(""),
  }
}

// There's a line for each article, meaning, finder heading and item.
pub fn read_lines(page: Str) -> List<Text> {
  var text = ""
  for token in body_tokens(page) {
    match token {
      :start(tag) => match (tag.name[..], tag.get("class") else "") {
        ("p" | "h2", _) => text.add("\n")
        ("h3", _) => text.add("\n#")
        ("span", "dialects") => {}
        ("span", class) => text.add("\n{class.cut(' ').0} ")
        ("small", _) => text.add("|")
        ("a", _) => text.add("@")
        else => {}
      }
      :text(words) => text.add(with_sorted_dialects(words))
      else => {}
    }
  }

  text.lines().filter(each => not each.is_blank() and not each.starts_with("#")).map(each => {
    fields = each.split('|').list()
    line(fields[0].replace("@", ""), fields[1..].flat_map(field => read_facts(field)))
  })
}

// The order of the labeled facts in a line isn't compared, as in "nu2 | also nga | also tanu".
pub fn line(head: Str, facts: [Text] = []) -> Text {
  ([head.words().list().join(" ")] + facts.sorted()).join(" | ")
}

fn with_sorted_dialects(text: Str) -> Text {
  (before, some(rest)) = text.cut('[') else return text
  (dialects, some(after)) = rest.cut(']') else return text
  "{before}[{dialects.split_text(", ").list().sorted().join(", ")}]{after}"
}

// Reads "also @nga, @tanu" as two facts.
fn read_facts(field: Str) -> List<Text> {
  (kind, some(words)) = field.cut('@') else return [field.trim()]
  words.split('@').map(word => "{kind}{word.trim().trim_suffix(",")}")
}

pub fn body_tokens(page: Str) -> List<html.Token> {
  html.tokens(page.cut_text("</nav>").1 else panic("no contents"))
}
