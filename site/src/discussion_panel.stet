// A case's discussion.
import avatar { Avatar }
import widgets/relative_time { RelativeTime }
import ../../share/description { CaseNumber }
import ../../src/discussion { Content, ShownRemark }
import ./layout { LongField }

pub view Discussion(number: CaseNumber, remarks: List<ShownRemark>) {
  <div class="card stack">
    <h2>"Discussion"</h2>
    if not remarks.is_empty() {
      <ol class="remarks">
        for remark in remarks { <RemarkRow remark={remark}/> }
      </ol>
    }
    <form
      on.submit={
        await Server.discussion.comment(number, form)
        form.reset()
      }
    >
      <LongField label="Add a comment" name="text" rows="2" required/>
      <button>"Comment"</button>
    </form>
  </div>
}

fn words_for(content: Content) -> Text {
  match content {
    :said(text) => text
    :edited(0) => "Edited the case."
    :edited(cleared) => "Changed the facts, which cleared {cleared.with_noun("vote", "votes")}."
    :withdrew => "Withdrew the case."
  }
}

view RemarkRow(remark: ShownRemark) {
  <li>
    <Avatar name={remark.author}/>
    <div>
      <strong>{remark.author}</strong>
      " "
      <small class="muted"><RelativeTime at={remark.at} is_past={true}/></small>
      <p class="typed" class.event={remark.content is not :said(_)}>{words_for(remark.content)}</p>
    </div>
  </li>
}
