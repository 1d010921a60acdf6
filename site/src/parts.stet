// Small views that several screens draw.
import fields
import icons { Icon }
import locale
import extra/data_table
import ../../src/labels { Byline, ModLabel }

pub view BackLink(children: view(), ...a) {
  <a class="back" ...><Icon name={icons.arrow_left}/>children()</a>
}

// A modification's number, as it might be written on the board.
pub view ModNumber(number: Int) { <span class="mod-number">"M{number}"</span> }

pub view ModLink(mod: ModLabel) {
  <a class="quiet" href="/mods/{mod.number}"><ModNumber number={mod.number}/>" {mod.title}"</a>
}

// A compact list, with each title in a tooltip.
pub view ModNumbers(mods: [ModLabel], if_none: Str) {
  <span class="mod-numbers">
    if mods.is_empty() { <span class="muted">{if_none}</span> }
    for mod in mods {
      <a class="mod-number" href="/mods/{mod.number}" data-tip={mod.title}>"M{mod.number}"</a>" "
    }
  </span>
}

pub view ModsCard(title: Str, mods: [ModLabel], ...div) {
  <div class="card stack needs" ...>
    <h2>{title}</h2>
    if mods.is_empty() { <p class="muted">"Nothing"</p> }
    for mod in mods { <ModLink mod={mod}/> }
  </div>
}

pub view CantBadge() { <span class="badge danger">"Can't"</span> }

// Says who made a record, and who last edited it.
pub view Credits(verb: Str, made: Byline, edited: Byline?) {
  <p class="credits muted">
    "{verb} by {made.name} on {locale.date_time(made.at)}"
    if edited is some(last) { " · Edited by {last.name} on {locale.date_time(last.at)}" }
  </p>
}

// Draws a form only for those whom the server would let send it.
pub view OnlyFor(engineers: Str, is_one: Bool, children: view()) {
  if is_one {
    children()
  } else {
    <p class="alert">"Only {engineers} engineers can do this. An admin can make you one."</p>
  }
}

// A table's footer, which is only drawn if the rows may not fit on one page.
pub view Pages<T: fields.Fields + Owned + Copy>(table: data_table.table<T>) {
  if table.page_count > 1 or (table.total else 0) > data_table.Query {}.page_size {
    <data_table.Footer table={table}/>
  }
}
