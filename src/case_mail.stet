// Tells people by email when their case reaches a new stage, or has new terms.
import error
import json { Json }
import smtp
import server/backend { Tx }
import server/jobs
import server/mail
import ../share/plain_text { flattened }
import ./mail_settings { Mailer }
import ./mediation { Deed, Role, Stage }
import ./state { Seat, database }

data Letter { to: Text, subject: Text, text: Text, case_id: Text }
Letter is Json { is_saved = true }

data Outbox {}

Outbox is jobs.Queue {
  name = "case_mail"
  Value = Letter
}

// Writes to the other two people in the case. The letters are saved with the change that causes
// them, so a crash can't lose one.
pub fn announce(edit tx: Tx, seat: Seat, deed: Deed, stage: Stage) {
  for letter in letters(seat, deed, stage) { Outbox {}.add(edit tx, seat.case_id, letter) }
}

fn letters(seat: Seat, deed: Deed, stage: Stage) -> List<Letter> {
  (subject, text) =
    news(deed, stage, seat.case.person(seat.role).name, seat.case.details.title) else return []
  everyone: List<Role> = [:mediator, :side(:first), :side(:second)]
  everyone.filter(role => role != seat.role).map(role => Letter {
    to: "{seat.case.person(role).email}",
    subject,
    text: flattened(text),  // An older title or name could add lines of its own.
    case_id: seat.case_id,
  })
}

// Nothing else about a case makes any difference to its letters, so they have no points or terms.
pub proof fn letters_have_no_points(one: Seat, another: Seat, deed: Deed, stage: Stage) {
  require one.case_id == another.case_id and one.role == another.role
  require identical(
    (one.case.mediator, one.case.details),
    (another.case.mediator, another.case.details),
  )

  claim letters(one, deed, stage) == letters(another, deed, stage)
}

// Returns the subject and the text, for when `name`'s deed has left the case at this stage.
fn news(deed: Deed, stage: Stage, name: Str, title: Str) -> (Text, Text)? {
  match stage {
    :draft => none
    :weighing => (
      "A list is ready for your points",
      "{name} is mediating “{title}”, and asks you to spread 100 points over its issues.",
    )
    :revising => (
      "Your list is being changed",
      "{name} has taken back the list for “{title}”. Both sides will be asked to submit afresh.",
    )
    :proposed if deed is :proposed_terms => (
      "New terms are proposed",
      "{name} has proposed terms for the shared issue in “{title}”. Any earlier acceptance has lapsed, so both sides need to answer.",
    )
    :proposed => (
      "A settlement is ready",
      "Both sides have submitted their points for “{title}”, and can now accept or decline.",
    )
    :agreed => ("The settlement is agreed", "Both sides have accepted the settlement of “{title}”.")
    :declined => ("The settlement was declined", "{name} has declined the settlement of “{title}”.")
    :closed => ("Your case was closed", "{name} has closed “{title}” with no agreement.")
  }
}

// Sends the letters until the server stops. account_mail.stet logs what's wrong with the settings.
pub fn send_letters() {
  (mailer, site_url) = (mail_settings.mailer(), mail_settings.site_url()) catch _ { return }
  Outbox {}.run_calls(database, :one_peer, job => send(mailer, site_url, job))
}

fn send(mailer: Mailer, site_url: Href, job: jobs.Job<Letter>) {
  Letter { to, subject, text, case_id } = job.value
  address = smtp.Address.parse(to) else fail jobs.give_up(error.other("bad address"))
  link: Href = "{site_url}/cases/{case_id}"
  message = smtp.Mail {
    sender: smtp.Mailbox { name: "Settle the Whole List", address: mailer.sender },
    to: [smtp.Mailbox { name: "", address }],
    subject,
    text: "{text}\n\n{link}\n\nTo open it, sign in or create an account as {to}.\n",
  }

  with mail.Transport = mailer.relay {
    jobs.require_sent(mail.try_send(job.idempotency_key, message))
  }
}
