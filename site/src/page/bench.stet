// The part of the panel that leads to the saved maps.
import icons { Icon }
import ./commands

pub view Bench() {
  <section class="bench" aria-label="Maps and trials">
    <div class="doors">
      <button class="plain" on.click={commands.run(:open(:maps))}>
        <Icon name={icons.save}/>
        "Your maps"
      </button>
    </div>
  </section>
}
