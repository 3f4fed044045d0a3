// The sea along the top of the page, which holds the title and the toolbar.

const wave = "M0 0V14" + "q40 16 80 0t80 0".repeat(26) + "V0Z"

pub view Sea(children: view()) {
  <header class="sea">
    <div class="bar">
      <h1>"Hermit Crab " <span>"Housing Chain"</span></h1>
      children()
    </div>
    <svg class="surf" aria-hidden="true">
      <path class="wet-sand" d={wave}/>
      <path class="foam" d={wave}/>
      <path class="water" d={wave}/>
    </svg>
  </header>
}
