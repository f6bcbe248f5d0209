// The words on a worker's own screen, in the languages that seasonal staff most often read. Titles,
// checklists and notes are shown as the manager wrote them.
import ../../share/stages { Status }

pub table Language | own_name: Str | code: Literal | direction: Literal {
  english          | "English"     | "en"          | "ltr"
  arabic           | "العربية"     | "ar"          | "rtl"
  urdu             | "اردو"        | "ur"          | "rtl"
  indonesian       | "Indonesia"   | "id"          | "ltr"
}

pub type Phrase =
  | label(Status)
  | advice(Status)
  | staff_number
  | topics_cleared
  | missed
  | no_show
  | was_cleared
  | what_to_know

pub fn Language.say(self, phrase: Phrase) -> Str {
  match self {
    :english => in_english(phrase)
    :arabic => in_arabic(phrase)
    :urdu => in_urdu(phrase)
    :indonesian => in_indonesian(phrase)
  }
}

table in_english(phrase: Phrase) -> Str {
  :label(:not_taught)    => "Not taught"
  :label(:attended)      => "Attended"
  :label(:called)        => "Called to check"
  :label(:needs_lesson)  => "Needs lesson"
  :label(:failed)        => "Failed"
  :label(:cleared)       => "Cleared"
  :label(:due_again)     => "Due again"
  :advice(:not_taught)   => "Your crew leader will teach you this."
  :advice(:attended)     => "You attended the lesson. Wait for the result of your crew's check."
  :advice(:called)       => "Please go to the training manager for your check."
  :advice(:needs_lesson) => "Your crew needs another lesson. Please attend it."
  :advice(:failed)       => "Attend the next lesson. The manager will then check you again."
  :advice(:cleared)      => "You are cleared. Well done."
  :advice(:due_again)    => "A new season has begun. Your crew leader will teach you this again."
  :staff_number          => "Staff number"
  :topics_cleared        => "Topics cleared"
  :missed                => "To practice"
  :no_show               => "You didn't come to your check."
  :was_cleared           => "Last cleared on"
  :what_to_know          => "What to know"
}

table in_arabic(phrase: Phrase) -> Str {
  :label(:not_taught)    => "لم يُدرَّس بعد"
  :label(:attended)      => "تم الحضور"
  :label(:called)        => "مطلوب للاختبار"
  :label(:needs_lesson)  => "إعادة الدرس"
  :label(:failed)        => "لم يتم الاجتياز"
  :label(:cleared)       => "معتمد"
  :label(:due_again)     => "مطلوب من جديد"
  :advice(:not_taught)   => "سيشرح لك قائد فريقك هذا الموضوع."
  :advice(:attended)     => "حضرت الدرس. انتظر نتيجة اختبار فريقك."
  :advice(:called)       => "يرجى التوجه إلى مدير التدريب لإجراء اختبارك."
  :advice(:needs_lesson) => "يحتاج فريقك إلى درس آخر. يرجى حضوره."
  :advice(:failed)       => "احضر الدرس القادم، ثم سيختبرك المدير مرة أخرى."
  :advice(:cleared)      => "تم اعتمادك. أحسنت."
  :advice(:due_again)    => "بدأ موسم جديد. سيشرح لك قائد فريقك هذا الموضوع مرة أخرى."
  :staff_number          => "الرقم الوظيفي"
  :topics_cleared        => "المواضيع المعتمدة"
  :missed                => "تدرّب على"
  :no_show               => "لم تحضر اختبارك."
  :was_cleared           => "تاريخ آخر اعتماد"
  :what_to_know          => "ما يجب معرفته"
}

table in_urdu(phrase: Phrase) -> Str {
  :label(:not_taught)    => "ابھی پڑھایا نہیں گیا"
  :label(:attended)      => "شرکت کی"
  :label(:called)        => "جانچ کے لیے طلب"
  :label(:needs_lesson)  => "دوبارہ سبق"
  :label(:failed)        => "پاس نہیں ہوئے"
  :label(:cleared)       => "کلیئر"
  :label(:due_again)     => "دوبارہ درکار"
  :advice(:not_taught)   => "آپ کے ٹیم لیڈر آپ کو یہ سکھائیں گے۔"
  :advice(:attended)     => "آپ نے سبق میں شرکت کی۔ اپنی ٹیم کی جانچ کے نتیجے کا انتظار کریں۔"
  :advice(:called)       => "براہ کرم اپنی جانچ کے لیے ٹریننگ مینیجر کے پاس جائیں۔"
  :advice(:needs_lesson) => "آپ کی ٹیم کو ایک اور سبق کی ضرورت ہے۔ براہ کرم اس میں شرکت کریں۔"
  :advice(:failed)       => "اگلے سبق میں شرکت کریں۔ پھر مینیجر دوبارہ آپ کی جانچ کریں گے۔"
  :advice(:cleared)      => "آپ کلیئر ہو گئے ہیں۔ شاباش۔"
  :advice(:due_again)    => "نیا سیزن شروع ہو گیا ہے۔ آپ کے ٹیم لیڈر آپ کو یہ دوبارہ سکھائیں گے۔"
  :staff_number          => "اسٹاف نمبر"
  :topics_cleared        => "کلیئر موضوعات"
  :missed                => "ان کی مشق کریں"
  :no_show               => "آپ اپنی جانچ کے لیے نہیں آئے۔"
  :was_cleared           => "پچھلی بار کلیئر ہونے کی تاریخ"
  :what_to_know          => "جاننے کی باتیں"
}

table in_indonesian(phrase: Phrase) -> Str {
  :label(:not_taught)    => "Belum diajarkan"
  :label(:attended)      => "Sudah hadir"
  :label(:called)        => "Dipanggil untuk tes"
  :label(:needs_lesson)  => "Perlu diulang"
  :label(:failed)        => "Belum lulus"
  :label(:cleared)       => "Lulus"
  :label(:due_again)     => "Perlu diperbarui"
  :advice(:not_taught)   => "Ketua regu Anda akan mengajarkan topik ini."
  :advice(:attended)     => "Anda sudah mengikuti pelajaran. Tunggu hasil tes regu Anda."
  :advice(:called)       => "Silakan temui manajer pelatihan untuk dites."
  :advice(:needs_lesson) => "Regu Anda perlu mengulang pelajaran. Harap hadir."
  :advice(:failed)       => "Ikuti pelajaran berikutnya. Setelah itu, manajer akan menguji Anda lagi."
  :advice(:cleared)      => "Anda dinyatakan lulus. Selamat."
  :advice(:due_again)    => "Musim baru telah dimulai. Ketua regu Anda akan mengajarkan topik ini lagi."
  :staff_number          => "Nomor pegawai"
  :topics_cleared        => "Topik yang lulus"
  :missed                => "Perlu dilatih"
  :no_show               => "Anda tidak datang saat dipanggil untuk tes."
  :was_cleared           => "Terakhir lulus pada"
  :what_to_know          => "Yang perlu diketahui"
}
