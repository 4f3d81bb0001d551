pub view RampLog(log: [(Text, Text)]) {
  <section class="sheet log">
    <h2 class="caption">"Ramp log · answer from this"</h2>
    <ol>
      for i, line in log key i {
        <li><span class="time">{line.0}</span><span>{line.1}</span></li>
      }
    </ol>
  </section>
}
