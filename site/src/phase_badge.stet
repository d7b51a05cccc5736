import ../../src/contest { Phase }

pub view PhaseBadge(phase: Phase) {
  match phase {
    :open => <span class="badge success">"Open"</span>
    :decided => <span class="badge primary">"Target reached"</span>
    :fell_short => <span class="badge">"Fell short"</span>
    :called_off => <span class="badge">"Called off"</span>
  }
}
