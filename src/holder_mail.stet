// The mail that tells a holder about their grave. It names nobody, since a mailbox may be shared.
import error
import json { Json }
import smtp
import server/backend { Tx }
import server/jobs
import server/mail
import ./history { Event }
import ./mail_settings { Mailer }
import ./state { database }

pub table Topic      | subject: Str {
  release_asked      | "A question about your family grave"
  transferred        | "A grave is no longer in your name"
  record_changed     | "The record of your family grave has changed"
  funeral_booked     | "A funeral in your family grave"
  funeral_changed    | "A funeral in your family grave"
  funeral_cancelled  | "A funeral in your family grave"
  funeral_taken_over | "A funeral in your family grave"
}

Topic is Json { is_saved = true }

// What a grave's holder is mailed about this change to it, if anything.
pub fn topic_of(event: Event) -> Topic? {
  match event {
    :booked(_) => :funeral_booked
    :booking_changed(..) => :funeral_changed
    :booking_cancelled(..) => :funeral_cancelled
    else => if event.changes_record() { :record_changed } else { none }
  }
}

data Notice { member_id: Text, grave_id: Text, topic: Topic }
Notice is Json { is_saved = true }

data Notices {}

Notices is jobs.Queue {
  name = "holder-mail"
  Value = Notice
}

// The mail is sent once this change has been saved.
pub inline fn queue(edit tx: Tx, member_id: Str, grave_id: Str, topic: Topic) {
  Notices {}.add(edit tx, member_id, Notice { member_id, grave_id, topic })
}

// Sends the queued mail until the server stops. account_mail logs what's wrong with the settings.
pub fn send_queued() {
  (mailer, site_url) = (mail_settings.mailer(), mail_settings.site_url()) catch _ { return }
  Notices {}.run_calls(database, :one_peer, job => send(mailer, site_url, job.value))
}

// If this fails, it's called again later.
fn send(mailer: Mailer, site_url: Href, notice: Notice) {
  member = database.members().get(notice.member_id) else return
  address =
    smtp.Address.parse_international(member.name) else fail jobs.give_up(error.other("bad address"))
  message = smtp.Mail {
    sender: smtp.Mailbox { name: "", address: mailer.sender },
    to: [smtp.Mailbox { name: "", address }],
    subject: notice.topic.subject,
    text: text_of(site_url, notice),
  }

  with mail.Transport = mailer.relay { jobs.require_sent(mail.try_send("", message)) }
}

fn text_of(site_url: Href, notice: Notice) -> Text {
  link: Href = "{site_url}/graves/{notice.grave_id}"
  match notice.topic {
    :release_asked => "The cemetery office asks whether you would release a place that's kept in your family's grave. Nothing changes unless you agree. You can read why, and answer, here:\n\n{link}\n"
    :transferred => "The cemetery office has recorded that you're no longer the holder of a family grave. If you didn't expect this, please contact the office.\n"
    :record_changed => "The cemetery office has changed the record of your family's grave: its burials, its size or its reference. The grave's history says what changed:\n\n{link}\n\nIf you didn't expect this, please contact the office.\n"
    :funeral_booked =>
      about_funeral("The cemetery office has booked a funeral in your family's grave.", link)
    :funeral_changed => about_funeral(
      "The cemetery office has changed the booking of a funeral in your family's grave.",
      link,
    )
    :funeral_cancelled =>
      about_funeral("The cemetery office has cancelled a funeral in your family's grave.", link)
    :funeral_taken_over =>
      about_funeral("You're now the holder of a family grave in which a funeral is booked.", link)
  }
}

fn about_funeral(news: Str, link: Href) -> Text {
  "{news} The details are here:\n\n{link}\n\nIf you didn't expect this, please contact the office.\n"
}
