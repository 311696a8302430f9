// Lists of what has happened to the family.
import icons { Icon }
import ../rules/valley { Entry }

pub view Entries(entries: [Entry]) {
  <ul class="entries">
    for i, entry in entries key i {
      <li class="topic-{entry.topic.name}">
        match entry.topic {
          :birth => <Icon name={icons.sprout}/>
          :wedding => <Icon name={icons.heart}/>
          :journey => <Icon name={icons.signpost}/>
          :death => <Icon name={icons.flower_2}/>
          :learning => <Icon name={icons.sparkles}/>
          :mishap => <Icon name={icons.unlink}/>
        }
        {entry.text}
      </li>
    }
  </ul>
}

// The whole story, with the latest year first.
pub view Chronicle(entries: [Entry]) {
  <div class="chronicle">
    if entries.is_empty() { <p class="muted">"Nothing has been written down yet."</p> }
    for year in Set.of(entries.reversed().map(entry => entry.year)) {
      <section>
        <h3>"{year}"</h3>
        <Entries entries={entries.filter(entry => entry.year == year)}/>
      </section>
    }
  </div>
}
