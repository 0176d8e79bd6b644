// Shows an agent what an adult has done since the submission before this one.
import icons { Icon }
import extra/diff_view
import extra/prose_diff { Paragraph }
import ../../share/entries { Entry }
import ../../src/reviewing { SubmittedPart }
import ./entry_card { dates_of, permission_given }
import ./remarks { Quote }
import ./returned_entries { outcome }

pub view Revisions(parts: List<SubmittedPart>) {
  <div class="stack">
    <h2>"Since you returned it"</h2>
    <ul class="entries" aria-label="Changes">
      for part in parts {
        for revision in part.revisions {
          <li class="entry">
            <span class="mark"><Icon name={icons.pencil}/></span>
            <div class="words">
              <h3>"{part.name}: {revision.title()}"</h3>
              <Quote author="You" text={revision.note}/>
              <Quote author={part.name} text={revision.reply}/>
            </div>
            <span class="badge">{outcome(revision)}</span>
            if not revision.is_only_a_reply() {
              <div class="more">
                <diff_view.Prose
                  before={as_prose(revision.before)}
                  after={as_prose(revision.after)}
                  whole_text={true}
                />
              </div>
            }
          </li>
        }
      }
    </ul>
  </div>
}

fn as_prose(entry: Entry?) -> List<Paragraph> {
  lines: List<Text> = match entry?.content else return [] {
    :home(home) => [
      "{home.street}, {home.city}",
      "{home.tenure.label}, {dates_of(home)}",
      home.landlord,
      home.landlord_email.map(address => "{address}") else "",
      if home.may_contact { permission_given } else { "" },
    ]
    :explanation(explanation) => [explanation.text]
  }

  lines
    .filter(text => not text.is_blank())
    .map(text => Paragraph { spans: [prose_diff.Span { text }] })
}
