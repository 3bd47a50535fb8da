// Where the tests look for things on a screen of 80 by 24. Rows are counted from 0, at the top.

// The dashboard.
pub const header_row = 0
pub const scene_labels_row = 5
pub const first_gauge_row = 6
pub const last_gauge_row = 20
pub const dial_reading_rows: [Int; 3] = [10, 15, 20]
pub const remark_row = 21
pub const menu_row = 22

// The verdict, which takes the scenery's place. Its last row has the bill or the shift's summary.
pub const headline_row = 1
pub const answer_row = 2
pub const donor_row = 3
pub const bill_row = 4

// The notebook. The prompt asks for marks, reads them back or says that the fare is over.
pub const findings_heading_row = 1
pub const first_findings_row = 2
pub const last_findings_row = 4
pub const prompt_row = 22

pub const last_help_row = 21

// Every page lists its keys here.
pub const keys_row = 23
