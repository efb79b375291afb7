// A change as the clerk writes it, with the old answer struck out and the new one in red.
import ../correction { Change }

pub view Replacement(change: Change) {
  <del>{change.from.label}</del> " to " <ins>{change.to.label}</ins>
}
