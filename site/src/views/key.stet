// The key to the colors of a cutaway or a core, with a note on how to read it.
import ../cutaway/ink { Ink }

pub view Key(note: Str) {
  <ul class="key">
    for ink in Ink.all {
      <li>
        <i style.background-color="{ink.color.for_markup()}"></i>
        {ink.label}
      </li>
    }
    <li>{note}</li>
  </ul>
}
