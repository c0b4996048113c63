import widgets/shortcuts
import ../keyboard
import ../rules/glass { Tint }
import ./controls { Popup }
import ./swatch { Swatch }

pub view Help(on.close) {
  <Popup title="How to play" on.close={on.close()}>
    <p>
      "Drag glass from the table into the hoop, and turn it by its knob or with the wheel. "
      "Each ring shows the shade that its spot asks for. Match them all, and the sun comes out."
    </p>
    <p>
      "Glass absorbs red, green and blue light. A thin piece takes this much of each, and a thick one twice as much."
    </p>
    <ul class="tints">
      for tint in Tint.all { <li><Swatch shade={tint.per_depth}/>" {tint.name}"</li> }
    </ul>
    <p>
      "Where pieces overlap, their numbers add up, whichever is on top. "
      "The mismatch is the total of how far each number is from what its spot asks for. "
      "Every sketch was painted from the glass on your table, but some pieces are spare."
    </p>
    <p>
      "To paint a sketch yourself, choose " <strong>"Make your own"</strong>
      " in the sketchbook. Hang three pieces or more, away from the rim and with room for a spot on each. "
      "Give it a title, and choose " <strong>"Paint it"</strong>". Then Start over lets you try it."
    </p>
    <p>
      "The sketchbook keeps it under “Your own”, where " <strong>"Copy link"</strong>
      " gives an address to send to a friend, and " <strong>"Remove"</strong>" forgets it. "
      "With the keys, Tab reaches every button, and leaves the title so that you can move glass again."
    </p>
    <details>
      <summary>"Keys"</summary>
      <shortcuts.Sheet commands={keyboard.commands}/>
    </details>
  </Popup>
}
