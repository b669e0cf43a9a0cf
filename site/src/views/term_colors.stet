// style.css has this many colors, as the classes term-0, term-1 and so on.
const count = 8

pub fn color_of(term: Size) -> Size { term % count }
