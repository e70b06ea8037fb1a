// Every tale, from the easiest to the hardest.
import ./tale { Tale }
import ./tales/herd
import ./tales/road
import ./tales/taxi
import ./tales/wedding

pub const all: List<Tale> = [wedding.story, road.story, taxi.story, herd.story]
