// What the page says of an entry that a field refuses. Each message stays until it's dismissed, or
// its field takes an entry.
//
// Stet refuses what a field's type rules out, and keeps a notice of that. A page can't add a notice
// of its own, so what a field refuses for any other reason is kept here. Both are drawn alike.
import notices { Notice, Notices }
import ./settings { advice_under }

data Refusal { key label: Text, advice: Text }

var refused = List<Refusal>()

pub fn refuse(label: Str, advice: Str) {
  withdraw(label)
  @refused.push(Refusal { label, advice })
}

pub fn withdraw(label: Str) { @refused.retain(it => it.label != label) }

// Outside a form, a notice doesn't name its field. It only says "Speed: This isn't valid."
fn refusal_in(notice: Notice) -> Refusal? {
  if notice.kind != :invalid { return none }
  (label, _) = notice.text.cut(':')
  Refusal { label, advice: try advice_under(label) }
}

pub view Refusals() {
  <div class="refusal-area">
    <Notices class="refusals">
      view show(notice) {
        if refusal_in(notice) is some(refusal) {
          <Message refusal={refusal} on.click={notice.choose(:dismiss)}/>
        } else {
          <span>{notice.text}</span> <notices.Buttons notice={notice}/>
        }
      }
    </Notices>
    for refusal in @refused {
      <div class="refusals">
        <p role="alert">
          // If the press left a field, a new notice could move this button from under it.
          <Message
            refusal={refusal}
            on.mousedown={event.prevent_default()}
            on.click={withdraw(refusal.label)}
          />
        </p>
      </div>
    }
  </div>
}

view Message(refusal: Refusal, ...button) {
  <span>"{refusal.label}: {refusal.advice}"</span>
  <button type="button" ...>"Dismiss"</button>
}
