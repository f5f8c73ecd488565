// The bar above the rack, which has the tour's next step or an example's caption.
import icons { Icon }
import ../explain/tour { lessons }
import ../state/coach

const farewell = "The cord that closes its loop arrives one sample late. The Examples go further."

pub view Guide() {
  advice = coach.advice else return
  (tag, title, words) = match advice {
    :caption(label, name, caption) => (label, name, caption)
    :lesson(index, step) =>
      ("{index + 1} of {lessons.size}", lessons[index].title, step.instruction())
    :finished => ("Done", "You've built a synthesizer", farewell)
  }

  <section class="guide" aria-label="Guide">
    <span class="tag">{tag}</span>
    <div aria-live="polite"><h2>{title}</h2><p>{words}</p></div>
    if advice is not :caption(_, _, _) {
      <button class="ghost icon" aria-label="Hide the tour" on.click={coach.show_tour(false)}>
        <Icon name={icons.x}/>
      </button>
    }
  </section>
}
