// A round's turnout, as the designer's pages show it.
import markup
import /src/results { TurnoutView }
import /src/turnout { DepartmentTurnout }

pub fn section(turnout: TurnoutView) -> Html {
  if turnout.departments.is_empty() {
    return "<h2>Turnout</h2><p class='note'>There's nobody to count yet.</p>"
  }

  """
    <h2>Turnout</h2>
    <table>
      <tr><th>Department<th>Finished<th>Partway<th>People</tr>
      {turnout.departments.map(row)}
    </table>
    <p class="note">Each person counts where they made most of their choices. People are those who are there now.</p>
    """
}

fn row(counted: DepartmentTurnout) -> Html {
  DepartmentTurnout { department, finished, partway, people } = counted
  "<tr><td>{department}<td>{finished}<td>{partway}<td>{people}</tr>"
}
