// One object in a room's list, with the entries that it's made of.
import locale
import ../../src/inventory { ShownEntry, ShownObject }

// `room` is the name of the room whose list this is.
pub view ObjectRow(object: ShownObject, room: Str) {
  <li class="object" tabindex="-1">
    <div class="wording">
      <div class="row">
        <strong class="object-name">{object.name}</strong>
        if object.room != room { <span class="badge">"Counted under {object.room}"</span> }
      </div>
      if object.entries.size == 1 and object.entries[0].wording.text == object.name {
        note = object.entries[0].wording.note
        if not note.is_blank() { <small>{note}</small> }
      } else {
        <ul class="sources">
          for entry in object.entries { <li><Source entry={entry} room={room}/></li> }
        </ul>
      }
    </div>
    <Recall people={object.people}/>
  </li>
}

view Source(entry: ShownEntry, room: Str) {
  <span class="source">
    "{entry.author}: “{entry.wording.text}”"
    if not entry.wording.note.is_blank() { ", {entry.wording.note}" }
    if entry.room != room { " (in {entry.room})" }
    if entry.pass > 1 { " (on a later pass)" }
  </span>
}

// Who remembered an object. Its dot is the same as in the pictures of overlap.
pub view Recall(people: List<Text>) {
  <span class="recall">
    <span class="dot" class.alone={people.size == 1}></span>
    if people.size == 1 { "Only {people[0]}" } else { {locale.list(people)} }
  </span>
}
