// The controls for the targets and the site's themes. Each change applies at once.
import colors { Color }
import icons { Icon }
import widgets/menus
import ./contrast { Ratio }
import ./desk
import ./paint { Rgb }
import ./settings { Settings, Site, Targets, Theme, ThemeColors }

pub view TargetControls() {
  live targets = desk.chosen.targets

  <div class="targets" role="group" aria-label="Contrast targets">
    <div class="segmented">
      <Level label="AA" targets={settings.level_aa}/>
      <Level label="AAA" targets={settings.level_aaa}/>
    </div>
    <TargetField
      label="Normal text"
      ratio={@targets.normal}
      on.change={set_targets(Targets { ..@targets, normal: value })}
    />
    <TargetField
      label="Large text"
      ratio={@targets.large}
      on.change={set_targets(Targets { ..@targets, large: value })}
    />
  </div>
}

view Level(label: Str, targets: Targets) {
  <button aria-pressed={desk.chosen.targets == targets} on.click={set_targets(targets)}>
    {label}
  </button>
}

view TargetField(label: Str, ratio: Ratio, on.change: Ratio) {
  <label class="target">
    {label}
    <input inputmode="decimal" value={ratio} on.change={on.change(value)}/>
  </label>
}

pub view SiteControls() {
  live site = desk.chosen.site

  <menus.Popover popup_label="Your site's themes">
    view label() { <Icon name={icons.sun_moon}/> "Site themes" }
    <div class="stack">
      <p class="muted">"Match these to your intranet. An article inherits them."</p>
      for theme in Theme.all { <ThemeFields theme={theme}/> }
      <label>
        "Base text size, in pixels"
        <input
          inputmode="numeric"
          value={@site.base_pixels}
          on.change={set_site(Site { ..@site, base_pixels: value })}
        />
      </label>
      <label>
        <input
          type="checkbox"
          checked={@site.sets_color_scheme}
          on.change={set_site(Site { ..@site, sets_color_scheme: checked })}
        />
        "The site sets color-scheme"
      </label>
      <button on.click={set_site(Site {})}>"Reset the themes"</button>
    </div>
  </menus.Popover>
}

view ThemeFields(theme: Theme) {
  live shown = desk.chosen.site.colors(theme)

  fn set(changed: ThemeColors) {
    var site = copy desk.chosen.site
    site.colors(theme) = changed
    set_site(site)
  }

  <div class="theme-colors">
    <ColorField
      label="{theme.label} page"
      color={@shown.page}
      on.change={set(ThemeColors { ..@shown, page: value })}
    />
    <ColorField
      label="{theme.label} text"
      color={@shown.text}
      on.change={set(ThemeColors { ..@shown, text: value })}
    />
    <ColorField
      label="{theme.label} links"
      color={@shown.link}
      on.change={set(ThemeColors { ..@shown, link: value })}
    />
  </div>
}

view ColorField(label: Str, color: Color, on.change: Color) {
  <label>
    {label}
    <input
      type="color"
      value={Rgb(color).hex()}
      on.input={on.change(colors.parse(value) else return)}
    />
  </label>
}

fn set_targets(targets: Targets) { desk.choose(Settings { ..desk.chosen, targets }) }
fn set_site(site: Site) { desk.choose(Settings { ..desk.chosen, site }) }
