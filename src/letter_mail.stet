// Sends the letters that are in the outbox.
import error
import logging
import smtp
import server/jobs { Job, Queue }
import server/mail
import ../share/notice { day }
import ./letter_words { Wording, word }
import ./mail_settings { Mailer }
import ./outbox { Letter, Outbox }
import ./state { database }

// Runs until the server stops.
pub fn send_letters() {
  (mailer, site_url) = {
    (mail_settings.mailer(), mail_settings.site_url())
  } catch e {
    logging.warn("teams won't be mailed their deadlines: {e}")
    return
  }

  // With a time limit here, the queue would give up at once on a letter that the relay refuses.
  options = jobs.Options { give_up: :not_ever }
  Outbox {}.run_calls(database, :one_peer, job => send(mailer, site_url, job), options: options)
}

// A team's notice runs whether or not it has heard, so keep trying for as long as any can last.
const longest_wait = day * 730

// If this fails, it's called again later.
fn send(mailer: Mailer, site_url: Href, job: Job<Letter>) {
  if Clock.now() - job.added_at > longest_wait {
    fail jobs.give_up(error.other("the letter couldn't be sent for two years"))
  }

  letter = job.value
  member = database.members().get(letter.user_id) else return
  if member.disabled { return }
  address = smtp.Address.parse_international(member.name)
    else fail jobs.give_up(error.other("the member's address isn't valid"))
  Wording { subject, body } = word(database.state(), letter, Clock.now()) else return
  link: Href = "{site_url}/services/{letter.service_id}"
  message = smtp.Mail {
    sender: smtp.Mailbox { name: "Fair Notice", address: mailer.sender },
    to: [smtp.Mailbox { name: "", address }],
    subject,
    text: "{subject}.\n\n{body}\n\n{link}\n",
  }

  with mail.Transport = mailer.relay { jobs.require_sent(mail.try_send("", message)) }
}
