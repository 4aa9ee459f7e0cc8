// The questions and sections as a list to drag into order.
import extra/sortable { Sortable }
import ../moves/outline { Item }
import ../state/moving
import ../state/script

pub view Reorder() {
  <div class="reorder">
    if script.is_refused {
      <p class="empty">"Fix the problems under Write, and then you can move the questions."</p>
    } else if moving.items.is_empty() {
      <p class="empty">"There are no questions to move yet."</p>
    } else {
      <p class="muted">"Drag a question or a whole section. The numbers and skips follow."</p>
      <Sortable
        items={moving.items}
        id={item => item.id}
        name={item => item.name}
        label="Order of the questions"
        on.move={moving.drop_item(value.from.index, value.to.index)}
      >
        view row(item) { <ItemRow item={item}/> }
      </Sortable>
    }
  </div>
}

view ItemRow(item: Item) {
  <div class="item" class.section={item.question is none}>
    if item.question is some(at) {
      <b class="position">{at + 1}</b>
      <span class="name">{item.name}</span>
    }
    <span class="wording">{item.wording}</span>
    if item.ask_if is some(ask_if) { <span class="condition">"if {ask_if.text}"</span> }
  </div>
}
