// How wishes are named.
part of wording

import ../wishes { Wishes }

// Returns none if there are no wishes.
fn Voice.wishes(self, wishes: Wishes) -> Text? {
  var named = List<Text>()
  if wishes.via is some(via) { named.push("via {@station(via)}") }
  if wishes.changes is some(limit) {
    named.push(
      @say(
        "höchstens {limit.with_noun("Umstieg", "Umstiege")}",
        "au plus {limit} {if limit < 2 { "changement" } else { "changements" }}",
        "al massimo {limit.with_noun("cambio", "cambi")}",
        "at most {limit.with_noun("change", "changes")}",
      )
    )
  }

  if wishes.margin > 0 { named.push(@margin(wishes.margin)) }
  if named.is_empty() { none } else { named.join(", ") }
}

fn Voice.margin(self, minutes: Int) -> Text {
  "{minutes} min {@say("Puffer", "de marge", "di margine", "margin")}"
}

// Returns no line if there are no wishes.
fn Voice.wishes_line(self, wishes: Wishes) -> List<Text> {
  named = @wishes(wishes) else return []
  ["{@say("Wünsche:", "Souhaits :", "Preferenze:", "Wishes:")} {named}"]
}

// Qualifies "there is no connection", since there may be one without the wishes.
fn Voice.that_meets(self, wishes: Wishes) -> Text {
  named = @wishes(wishes) else return ""
  @say(
    " mit diesen Wünschen: {named}",
    " avec ces souhaits : {named}",
    " con queste preferenze: {named}",
    " that meets these wishes: {named}",
  )
}
