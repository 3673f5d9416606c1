// A trim's color and kind, as a round badge.
import icons { Icon }
import ../../share/looks { Color, TrimKind }
import ../../src/trims { Trim }

table icon_for(kind: TrimKind) -> icons.Drawing {
  :feathers => icons.feather
  :stones   => icons.gem
  :sequins  => icons.sparkles
  :braid    => icons.spool
  :other    => icons.shapes
}

pub view Swatch(kind: TrimKind, color: Color) {
  <span class="swatch" data-color={color.name}><Icon name={icon_for(kind)}/></span>
}

// A dropped trim may have the same name as the one that replaced it, so use this wherever someone
// chooses between them.
pub fn trim_label(trim: Trim) -> Text {
  if trim.is_dropped { "{trim.name} (dropped)" } else { trim.name }
}

pub view TrimName(trim: Trim) {
  <span class="trim-name"><Swatch kind={trim.kind} color={trim.color}/>{trim.name}</span>
}

pub view TrimLink(trim: Trim) {
  <a class="trim-link" href="/trims/{trim.id}"><TrimName trim={trim}/></a>
}
