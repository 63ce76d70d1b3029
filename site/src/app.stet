view Page() {
  <main class="flow"><h1>"Which Cross Comes Next"</h1></main>
}
