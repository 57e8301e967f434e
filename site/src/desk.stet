// The article that's being checked, and all that's worked out from it.
import ./article { Article }
import ./audit { Audit }
import ./settings { Settings }

pub const sample: Str = embed "sample.html"

pub var source: Text = sample
pub var chosen = Settings {}

live parsed: Article? = article.read(@source, @chosen.site.base_pixels) catch _ { none }

pub live is_too_deep = @parsed is none
pub live content = @parsed else Article {}
pub live results = Audit(@content.runs, @chosen)
