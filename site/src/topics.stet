// What each topic is called, and how it's drawn.
import icons { Icon }
import ../../src/letter { Topic }

pub table topic_label(topic: Topic) -> Str {
  :rent       => "Rent and fees"
  :utilities  => "Water, sewer and power"
  :roads      => "Roads and lighting"
  :grounds    => "Trees and grounds"
  :park_rules => "Park rules"
  :other      => "Something else"
}

// A suggestion for an empty page.
pub table example_subject(topic: Topic) -> Str {
  :rent       => "Please explain the new trash fee"
  :utilities  => "Low water pressure in the mornings"
  :roads      => "The streetlights by the mailboxes are out"
  :grounds    => "Dead limbs over the east row"
  :park_rules => "Let guests park overnight"
  :other      => "Reopen the laundry room"
}

pub view TopicTag(topic: Topic) {
  <span class="topic">
    match topic {
      :rent => <Icon name={icons.receipt}/>
      :utilities => <Icon name={icons.droplets}/>
      :roads => <Icon name={icons.traffic_cone}/>
      :grounds => <Icon name={icons.trees}/>
      :park_rules => <Icon name={icons.scroll_text}/>
      :other => <Icon name={icons.message_square}/>
    }
    {topic_label(topic)}
  </span>
}
