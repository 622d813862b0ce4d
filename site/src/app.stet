import icons { Icon }
import ./chart/chart { Chart }
import ./verdict { Verdict }

view Page() {
  <div class="page dark">
    <header>
      <hgroup>
        <h1>"Air for the Photo Dive"</h1>
        <p>"See what each minute with a subject costs, and when you have to turn back."</p>
      </hgroup>
    </header>
    <main>
      <section class="panel dive" aria-label="The dive">
        <Verdict/>
        <Chart/>
        <p class="disclaimer">
          <Icon name={icons.info}/>
          <span>
            <strong>"This page doesn't calculate decompression."</strong>
            " It counts gas only, and your no-stop limit may come sooner. Follow your computer and your training."
          </span>
        </p>
      </section>
    </main>
  </div>
}
