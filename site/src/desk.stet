// The papers on the player's desk.
import ./art/symbols { StampSymbol, SubjectSymbol, paper_of }
import ./carrying
import ./day
import ./forms { Form }
import ./memo { Memo }
import ./remarks

pub view Desk() {
  <section class="desk" aria-label="Your desk">
    <Memo/>
    <div class="blotter" aria-live="polite">
      if day.at_desk is some(visitor) {
        // The paper can be replaced during a drag, so the pointer is held by something that stays.
        <div
          on.pointerdown={carrying.grab(visitor.id, event)}
          on.pointermove={carrying.follow(event)}
        >
          <Paper key={visitor.id} form={visitor.form}/>
        </div>
        <p class="remark">"“{remarks.remark_of(visitor)}”"</p>
      } else {
        <p class="lull">"Nobody is waiting. Enjoy it."</p>
      }
    </div>
  </section>
}

view Paper(form: Form) {
  <div class="paper" style.background-color={paper_of(form.color)}>
    <h2>"Request for Attention"</h2>
    <dl>
      <div><dt>"Color"</dt><dd>{form.color.name}</dd></div>
      <div>
        <dt>"Stamp"</dt><dd class="stamp"><StampSymbol stamp={form.stamp}/>{form.stamp.label}</dd>
      </div>
      <div>
        <dt>"Subject"</dt><dd><SubjectSymbol subject={form.subject}/>{form.subject.label}</dd>
      </div>
    </dl>
  </div>
}
