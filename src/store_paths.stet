// Where a store keeps its files. The limits in package.stet name the drives' files too.

pub const file_name = "data"
pub const index_name = "index"

pub fn folder_of(store: Path, drive: Size) -> Path { "{store}/{drive}" }
pub fn file_of(store: Path, drive: Size) -> Path { "{store}/{drive}/{file_name}" }
pub fn index_of(store: Path) -> Path { "{store}/{index_name}" }
