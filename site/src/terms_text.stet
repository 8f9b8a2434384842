// How terms read, on their card and in each dialog: the app's sentence, and then whatever their
// author typed.
import locale
import ../../share/plain_text { flattened }
import ../../share/sides { Pair }
import ../../share/terms { Money, Terms }
import ../../src/cases { CaseView }
import ../../src/mediation { Proposal }

// The title of the issue that the settlement divides, if it divides one.
pub fn shared_title(case: CaseView) -> Text? {
  case.issues[try case.settlement?.division?.position].wording.title
}

pub view CurrentTerms(case: CaseView, title: Str) {
  <div class="current-terms">
    if case.proposals.last() is some(made) {
      <TermsText made={made} case={case} title={title}/>
    } else {
      <p>"No terms are set for “{title}”."</p>
    }
  </div>
}

pub view TermsText(made: Proposal, case: CaseView, title: Str) {
  live maker = if made.role is :side(side) { case.names.of(side) } else { case.mediator.name }
  live manner = if made.terms is :words(_) { ", in their own words," } else { "" }

  <Sentence made={made} title={title} names={case.names}/>

  // Otherwise what was typed could pass for a sentence whose figures the app had worked out.
  if own_words(made.terms) is some(text) {
    <figure>
      <figcaption>
        if made.terms is :words(_) {
          "These terms are {@maker}'s own words:"
        } else {
          "Note, in {@maker}'s own words:"
        }
      </figcaption>
      <blockquote><p class="typed">{text}</p></blockquote>
    </figure>
  }
  <small class="muted">"Proposed by {@maker}{@manner} on {locale.date_time(made.at)}"</small>
}

// This is the app's own account of the terms, so there's none for words.
view Sentence(made: Proposal, title: Str, names: Pair<Text>) {
  part = made.parts else return
  issue = flattened(title)
  name = Pair { first: flattened(names.first), second: flattened(names.second) }

  <p class="sentence">
    match made.terms {
      :buy_out(buy_out) => {
        (value, seller) = (buy_out.value, buy_out.keeper.other())
        "{name.of(buy_out.keeper)} keeps “{issue}”, valued at "
        <Sum money={value} hundredths={value.amount.hundredths}/>
        ", and pays {name.of(seller)} "
        <Sum money={value} hundredths={part.of(seller)}/>
        "."
      }
      :split(split) => {
        "{name.first} gets "
        <Sum money={split.sum} hundredths={part.first}/>
        " and {name.second} gets "
        <Sum money={split.sum} hundredths={part.second}/>
        " of the "
        <Sum money={split.sum} hundredths={split.sum.amount.hundredths}/>
        " for “{issue}”."
      }
      :turns(turns) => {
        "In every {turns.days} days, {name.first} has “{issue}” for "
        "{part.first.with_noun("day", "days")} and {name.second} for "
        "{part.second.with_noun("day", "days")}."
      }
      :words(_) => {}
    }
  </p>
}

// The currency is drawn unlike the figures, since a letter such as I could pass for one of them.
// Everyone is shown the same figures, whatever their language, since they're agreeing to them.
pub view Sum(money: Money, hundredths: Int) {
  <bdi class="currency">{flattened(money.currency)}</bdi>
  " {(hundredths / 100).with_commas()}.{(hundredths % 100).zero_pad(2)}"
}

// The note, or the terms themselves if they're in words.
fn own_words(terms: Terms) -> Text? {
  typed: Text = match terms {
    :buy_out(buy_out) => buy_out.note
    :split(split) => split.note
    :turns(turns) => turns.note
    :words(words) => words
  }

  if typed.is_blank() { none } else { typed }
}
