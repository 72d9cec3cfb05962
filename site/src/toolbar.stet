// The buttons that aren't about one stroke.
import icons { Icon }
import widgets/tooltips
import ./course { last_hole }
import ./game

pub view Toolbar() {
  <nav class="panel toolbar" aria-label="Course">
    <Tool
      label="Previous hole"
      icon={icons.chevron_left}
      disabled={game.hole == 1}
      on.click={game.go_to(game.hole - 1)}
    />
    <strong>"Hole {game.hole}"</strong>
    <Tool
      label="Next hole"
      icon={icons.chevron_right}
      disabled={game.hole == last_hole}
      on.click={game.go_to(game.hole + 1)}
    />
  </nav>
  <tooltips.Tooltips/>
}

view Tool(label: Literal, icon: icons.Drawing, ...button) {
  <button class="icon" aria-label={label} data-tip={label} ...><Icon name={icon}/></button>
}
