// How a notice or a landlord's mail is addressed, and handed to the relay.
import error
import smtp
import server/mail
import ./mail_settings { Mailer }

pub fn message(mailer: Mailer, to: smtp.Address, subject: Str, take text: Text) -> smtp.Mail {
  smtp.Mail {
    sender: smtp.Mailbox { name: "Without Gaps", address: mailer.sender },
    to: [smtp.Mailbox { name: "", address: to }],
    subject,
    text,
  }
}

pub fn try_deliver(mailer: Mailer, take outgoing: smtp.Mail) -> error.Verdict<Text> {
  with mail.Transport = mailer.relay { mail.try_send("", outgoing) }
}
