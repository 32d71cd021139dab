// Lists are sent in pages. A page's `next` is the `from` of the one after it.

pub type PageSize = Int where 1 <= it <= 200

pub const usual_page_size = 50
