// What the player's tallies say about her memory, in words and in bars.
import ./lately
import ./recall { Reading, Recall, Tally }
import ./record { Record }
import ./stars { Stars }
import ./words

table verdict(reading: Reading) -> Str {
  :places_and_groups => "You remember actual places"
  :groups_only       => "You remember groups, more than places"
  :places_only       => "You remember places, more than groups"
  :neither           => "The groceries have you fooled"
}

table reason(reading: Reading) -> Str {
  :places_and_groups => "You caught changes even where every group still looked whole."
  :groups_only       => "You noticed things in the wrong company, but changes that kept the groups whole got past you."
  :places_only       => "You caught the subtle changes, yet left things in the wrong company."
  :neither           => "Try naming each shelf's group, and then its order from left to right."
}

// `caveat` takes the place of the usual reason.
pub view Memory(recall: Recall, caveat: Text? = none) {
  <div class="memory">
    <h3>{verdict(recall.reading())}</h3>
    <p>{caveat else reason(recall.reading())}</p>
    <Bars label="Changes caught" recall={recall}/>
  </div>
}

// Her most recent parties, and the encore that they lead to.
pub view Lately(record: Record) {
  next = record.next_encore()

  <div class="lately">
    <h3>"Lately"</h3>
    <p class="next">
      "Your next encore is level {next.level}, aimed at "
      <b>{next.aim.name}</b>
      ": {words.aim_meaning(next.aim)}."
    </p>
    if record.lately.is_empty() {
      <p>"Your last ten parties will be listed here."</p>
    } else {
      <Bars label="Changes caught lately" recall={lately.bars(record.lately)}/>
      <ol aria-label="Your last parties, newest first">
        for i, entry in record.lately key i {
          <li>{words.occasion_name(entry.occasion)} <Stars count={entry.stars}/></li>
        }
      </ol>
    }
  </div>
}

view Bars(label: Str, recall: Recall) {
  <ul aria-label={label}>
    <Bar label="Changes that kept groups" tally={recall.places}/>
    <Bar label="Changes that broke groups" tally={recall.groups}/>
    if recall.turns.total > 0 { <Bar label="Things turned around" tally={recall.turns}/> }
  </ul>
}

view Bar(label: Str, tally: Tally) {
  share = if tally.total == 0 { 0.0 } else { 100.0 * F64(tally.caught) / F64(tally.total) }

  <li>
    <span>{label}</span>
    <div class="track" aria-hidden="true"><div style.width="{share}%"></div></div>
    <b>"{tally.caught} of {tally.total}"</b>
  </li>
}
