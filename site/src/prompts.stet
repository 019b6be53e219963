// Questions that jog the memory. Everyone gets the same ones, so they give away nobody's entries.
import icons { Icon }
import ../../share/room_kinds { RoomKind }

pub view PromptCard(kind: RoomKind) {
  live prompts = prompts_for(kind)
  var position = 0

  fn step(by: Int) { @position = (@position + by).floor_mod(@prompts.size) }

  <aside class="card stack" aria-label="Memory prompts">
    <p class="prompt" aria-live="polite">{@prompts.get(@position) else ""}</p>
    <div class="row">
      <small class="muted">"Prompt {@position + 1} of {@prompts.size}"</small>
      <button class="ghost icon end" aria-label="Previous prompt" on.click={step(-1)}>
        <Icon name={icons.chevron_left}/>
      </button>
      <button on.click={step(1)}>"Next prompt" <Icon name={icons.chevron_right}/></button>
    </div>
  </aside>
}

fn prompts_for(kind: RoomKind) -> List<Text> {
  "{first_prompt}\n{particular_prompts(kind)}\n{last_prompts}".lines().map(line => Text(line))
}

const first_prompt = "Picture yourself in the doorway. Starting on your left, what do you see?"

const last_prompts = """
  Look up, and along the walls. Were there lights, pictures, mirrors or curtains?
  Look down. What was on the floor, or tucked under something?
  What was plugged in? Think of cables, chargers and remotes too.
  Was anything here a gift, handmade or handed down?
  Find an old photo that was taken here. What's in the background?
  """

fn particular_prompts(kind: RoomKind) -> Str {
  match kind {
    :living => """
      Sit in your usual seat. What's within reach?
      Go along each shelf. Were there books, records, games or ornaments?
      What came out for holidays, or when guests stayed?
      """
    :kitchen => """
      Make breakfast in your mind. What do you pick up?
      Open each cupboard and drawer in turn, even the one full of odds and ends.
      What was in the pantry, the fridge and the freezer?
      """
    :dining => """
      Set the table for a special meal. What goes on it?
      Open the sideboard. Was there linen, silver or glass?
      """
    :bedroom => """
      Get dressed for work, for a wedding and for snow. What do you put on?
      What was on the bed, under it and beside it?
      Where were the jewelry, the watches and the papers kept?
      """
    :child => """
      What got played with most, and what had been outgrown?
      Pack for a school day, and then for sports or music.
      Open the closet. What clothes and shoes are there?
      """
    :bathroom => """
      Go through your morning. What do you use?
      Open the cabinet. Were there medicines, glasses or cosmetics?
      """
    :office => """
      Sit down at the desk. What's on it, and what's in each drawer?
      Were there old phones, cameras, drives or files?
      """
    :hall => """
      Come home on a wet day. What do you hang up or put down?
      Open the closet. Are there coats, boots, bags or a vacuum cleaner?
      """
    :laundry => """
      Do a load of washing from start to finish. What do you need?
      Where were the cleaning things and the spare linen?
      """
    :storage => """
      Go through the year, season by season. What gets fetched from here?
      What was still in boxes from the last move?
      """
    :garage => """
      Think of the last thing that was repaired. Which tools did it take?
      What was there for the car, the garden, sports or camping?
      """
    :outdoors => """
      Picture a summer afternoon. What are people sitting on, or playing with?
      What did it take to look after the garden?
      """
    :other => """
      What did you come in here to do, and what did you use for it?
      Open each door, drawer and box in turn.
      """
  }
}
