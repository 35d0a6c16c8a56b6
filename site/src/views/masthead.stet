// The bar along the top, with the way to other pools.
import browser
import icons { Icon }
import widgets/toasts
import /site/src/logbook { last_pool }
import /site/src/state/game
import /site/src/state/settings
import ./help { HelpButton }

action share() {
  skip if running

  (page, _) = window.location.href.cut('#').0.cut('?')
  link = "{page}?pool={game.number}"
  is_copied = await Clipboard.write(link)
  toasts.show(
    if is_copied { "Copied a link to pool {game.number}." } else { "This pool is at {link}" }
  )
}

pub view Masthead() {
  live sound_label = if settings.is_muted { "Turn sound on" } else { "Turn sound off" }

  <header>
    <h1>"Covered Bowls Adrift"</h1>
    <nav aria-label="Pools">
      if game.number > 1 {
        <a
          class="button icon ghost"
          href="?pool={game.number - 1}"
          aria-label="Pool {game.number - 1}"
        >
          <Icon name={icons.chevron_left}/>
        </a>
      }
      <span class="current">"Pool {game.number}"</span>
      if game.number < last_pool {
        <a
          class="button icon ghost"
          href="?pool={game.number + 1}"
          aria-label="Pool {game.number + 1}"
        >
          <Icon name={icons.chevron_right}/>
        </a>
      }
    </nav>
    <div class="tools">
      <div class="winnings">
        if game.stars_won > 0 {
          <span class="won" role="img" aria-label="{game.stars_won.with_noun("star", "stars")} won">
            "★ {game.stars_won}"
          </span>
        }
        if game.seals_won > 0 {
          <span
            class="won seals"
            role="img"
            aria-label="{game.seals_won.with_noun("seal", "seals")} won"
          >
            <Icon name={icons.stamp}/>"{game.seals_won}"
          </span>
        }
      </div>
      <button
        class="icon ghost"
        aria-label="Copy a link to this pool"
        data-tip="Copy a link to this pool"
        on.click={share()}
      >
        <Icon name={icons.link}/>
      </button>
      <button
        class="icon ghost"
        aria-label={@sound_label}
        data-tip={@sound_label}
        on.click={settings.toggle_sound()}
      >
        <Icon name={if settings.is_muted { icons.volume_x } else { icons.volume_2 }}/>
      </button>
      <HelpButton/>
    </div>
  </header>
}
