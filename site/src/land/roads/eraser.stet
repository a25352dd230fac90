// The eraser, which takes links away and leaves their beds.
part of roads

// Removes the links of every node that's within `reach` of a stroke.
pub fn Roads.erase(edit self, from: Vec2, to: Vec2, reach: F32) {
  for id in 0..@nodes.size {
    if terrain.distance_to_segment(@at(id), from, to) >= reach { continue }
    for neighbor in replace(edit @nodes[id].neighbors, []) {
      @nodes[neighbor].neighbors.retain(other => other != id)
      @link_count -= 1
      @ruins.push(@stretch(id, neighbor))
    }
  }

  @ruins.remove_range(0, max(@ruins.size - most_links, 0))
}
