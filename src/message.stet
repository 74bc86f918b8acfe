// Drafts a claim's cover letter, and puts together the mail.
import smtp
import unicode/wrapping
import ./dossier { Dossier }
import ./time_bar { Document }
import ./time_sheet

const letter_columns = 72.0

pub fn draft_letter(papers: Dossier) -> Text {
  sailed = papers.sailed
  terms = sailed.terms
  opening = "Discharge was completed on {sailed.statement.discharge_completed()}. The laytime "
    + "allowed by the charter party dated {terms.dated} was exceeded, and we claim demurrage "
    + "as follows:"

  """
    To {terms.charterer}

    {terms.title()}: claim for demurrage

    {wrapping.at_spaces(opening, letter_columns, word => F64(word.char_count())).join("\n")}

    {time_sheet.totals(sailed)}
    The time sheet and the supporting documents are attached:

    - {time_sheet.file_name}
    {papers.documents.map(document => "- {document.name}\n").join("")}
    Please acknowledge this claim, and arrange payment.

    Yours faithfully,
    {terms.owner}

    """
}

pub fn compose(papers: Dossier, sender: smtp.Address, letter: Str, message_id: Str) -> smtp.Mail {
  claim has_required_documents(result, papers)
  claim is_claim_for(result, papers, letter)
  claim result.sender.address == sender and result.message_id == message_id

  terms = papers.sailed.terms
  sheet = Document {
    name: time_sheet.file_name,
    bytes: time_sheet.write(papers.sailed).into_bytes(),
  }

  smtp.Mail {
    sender: smtp.Mailbox { name: terms.owner, address: sender },
    to: [smtp.Mailbox { name: terms.charterer, address: terms.claims_address() }],
    subject: "Demurrage claim: {terms.title()}, {papers.sailed.amount_text()}",
    text: letter,
    attachments: [attach(sheet)] + papers.documents.map(attach),
    message_id: Text(message_id),
  }
}

// The mail goes to the charter's address alone, with the amount in its subject and the letter as
// its text. It has the voyage's time sheet, then every document, and nothing else.
pub spec fn is_claim_for(mail: smtp.Mail, papers: Dossier, letter: Str) -> Bool {
  mail.to.size == 1
    and mail.to[0].address == smtp.Address.parse(papers.sailed.terms.claims_email)
    and mail.cc.is_empty()
    and mail.bcc.is_empty()
    and mail.headers.is_empty()
    and mail.subject.ends_with(papers.sailed.amount_text())
    and mail.text == letter
    and mail.html is none
    and mail.attachments.size == papers.documents.size + 1
    and is_file(mail.attachments[0], time_sheet.file_name, time_sheet.write(papers.sailed).bytes)
    and every at, document in papers.documents {
      is_file(mail.attachments[at + 1], document.name, document.bytes)
    }
}

// One that has a content ID isn't listed among the attachments.
spec fn is_file(attached: smtp.Attachment, name: Str, bytes: [u8]) -> Bool {
  attached.name == name and attached.bytes == bytes and attached.content_id.is_empty()
}

// For each document that the time-bar clause names, the mail has a file of that name, whole, and
// it isn't the time sheet over again.
pub spec fn has_required_documents(mail: smtp.Mail, papers: Dossier) -> Bool {
  every name in papers.sailed.terms.time_bar.documents {
    any document in papers.documents {
      document.answers_to(name)
        and document.bytes != time_sheet.write(papers.sailed).bytes
        and any file in mail.attachments {
          file.name == document.name and file.bytes == document.bytes
        }
    }
  }
}

fn attach(document: Document) -> smtp.Attachment {
  (_, extension) = document.name.cut_last('.')
  smtp.Attachment {
    name: document.name,
    media_type: media_type((extension else "").lower_ascii()),
    bytes: document.bytes,
  }
}

// A saved e-mail isn't listed, since it can't be attached under its own media type.
table media_type(extension: Str) -> Str {
  "pdf"           => "application/pdf"
  "jpg" or "jpeg" => "image/jpeg"
  "png"           => "image/png"
  "tif" or "tiff" => "image/tiff"
  "txt"           => "text/plain"
  "csv"           => "text/csv"
  else            => "application/octet-stream"
}
