// A sheet that's pasted up below the poster.
import ./lettering { Lettering }

pub view Panel(heading: Str, subheading: Str, children: view()) {
  <section class="panel">
    <h2>
      <span class="sr-only">{heading}</span>
      <svg viewBox="-500 0 1000 76" aria-hidden="true">
        <Lettering text="* {heading} *" ink={:red} top={8.0} height={56.0} width={960.0}/>
      </svg>
    </h2>
    <p class="subheading">{subheading}</p>
    children()
  </section>
}
