// Follows a player by name, for anyone who can't catch them with a pointer.
import unicode
import widgets/combobox
import ../rules/roster { everyone, profile, turtle_name }
import ../spotlight { Subject }

pub view Finder() {
  var query = ""
  live subjects = everyone().map(player => Subject.butterfly(player)) + [Subject.turtle]
  live matches = @subjects.filter(
    subject => unicode.lower(listing(subject)).contains(unicode.lower(@query.trim()))
  )

  <combobox.Combobox
    aria-label="Find a player"
    placeholder="Find a player, a team or the turtle"
    mode={:auto_highlight}
    no_options="Nobody on the riverbank goes by that."
    text={@query}
    options={@matches}
    on.input={@query = value}
    on.pick={
      spotlight.follow(value)
      @query = ""
    }
  >
    view row(subject) { {listing(subject)} }
  </combobox.Combobox>
}

fn listing(subject: Subject) -> Text {
  match subject {
    :butterfly(player) => "{profile(player).name}, {profile(player).team.title}"
    :turtle => "{turtle_name}, the turtle"
  }
}
