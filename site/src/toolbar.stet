// The buttons that aren't about one stroke.
import icons { Icon }
import widgets/tooltips
import ./address
import ./course { last_hole }
import ./game
import ./help { Help }
import ./scorecard { Scorecard }
import ./sounds

pub view Toolbar() {
  var shows_scorecard = false
  var shows_help = false

  <nav class="panel toolbar" aria-label="Course">
    <Tool
      label="Previous hole"
      icon={icons.chevron_left}
      disabled={address.hole == 1}
      on.click={address.go_to(address.hole - 1)}
    />
    <strong>"Hole {address.hole}"</strong>
    <Tool
      label="Next hole"
      icon={icons.chevron_right}
      disabled={address.hole == last_hole}
      on.click={address.go_to(address.hole + 1)}
    />
    <Tool label="Scorecard" icon={icons.clipboard_list} on.click={@shows_scorecard = true}/>
    <Tool
      label={if sounds.is_muted { "Turn sound on" } else { "Turn sound off" }}
      icon={if sounds.is_muted { icons.volume_x } else { icons.volume_2 }}
      on.click={sounds.toggle()}
    />
    <Tool label="How to play" icon={icons.circle_question_mark} on.click={@shows_help = true}/>
  </nav>
  if @shows_help { <Help on.close={@shows_help = false}/> }
  if @shows_scorecard { <Scorecard on.close={@shows_scorecard = false}/> }
  <tooltips.Tooltips/>
}

view Tool(label: Literal, icon: icons.Drawing, ...button) {
  <button class="icon" aria-label={label} data-tip={label} ...><Icon name={icon}/></button>
}
