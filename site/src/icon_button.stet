import icons { Drawing, Icon }

// A button that shows only an icon, with its label as a tooltip.
pub view IconButton(icon: Drawing, label: Str, ...button) {
  <button type="button" class="ghost icon" aria-label={label} data-tip={label} ...>
    <Icon name={icon}/>
  </button>
}
