// What the advice takes for granted.

pub view About() {
  <footer class="about">
    <h2>"What the advice takes for granted"</h2>
    <div>
      <p>
        <b>"A simple model. "</b>
        "One gene sets each trait, one look fully hides the other, and the genes are inherited independently. Real millet also has linked genes, and weather."
      </p>
      <p>
        <b>"A starting guess. "</b>
        "A parent that you know nothing about hands on either form of a gene with even odds. So a tall plant of unknown background carries short two times in three, until your records say more."
      </p>
      <p>
        <b>"Seedlings that grow up. "</b>
        "A count of seedlings is of plants that live to be scored. To allow for losses, set “Seeds that survive” in your goal, and the advice will say how many seeds to sow. Odds are exact, and percentages are rounded down."
      </p>
      <p>
        <b>"Your notebook stays here. "</b>
        "It's saved in this browser and sent nowhere. Download it to keep a copy."
      </p>
    </div>
  </footer>
}
